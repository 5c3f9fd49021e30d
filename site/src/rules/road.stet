// Everything that the technician has entered, as it's saved.
import json { Json }
import ./design { Design }
import ./survey { Survey }
import ./volumes { RoadHeight }

// Without a `held_height`, the road follows the balance as the entries change.
pub data Road { survey: Survey, design: Design, held_height: RoadHeight? = none }

pub Road is Json
