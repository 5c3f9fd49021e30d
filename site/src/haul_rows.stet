// The hauls in words, as they're listed on the page.
import csv
import fields
import ./figures
import ./rules/plan { Job, Plan }
import ./rules/survey { Tenths }

pub table Material | label: Str {
  soil             | "Soil"
  rock             | "Rock"
}

// `distance` is none for a trip to the tip or from the pit, since the page doesn't know where they
// are.
pub data HaulRow {
  number: Int,
  material: Material,
  from: Text,
  to: Text,
  distance: Tenths?,
  volume: Tenths,
  loads: Int,
}

pub HaulRow is fields.Fields

pub fn haul_row(plan: Plan, job: Job) -> HaulRow {
  // A row has its haul's own figures.
  claim result.number == job.number and result.loads == job.loads
  claim result.volume.units == job.haul.volume

  // Rock is always listed as rock, and nobody is told to take it anywhere but the tip.
  claim (result.material == :rock) == (job.haul.route is :rock_to_tip(_))
  claim if result.material == :rock { result.to == "Spoil tip" }

  route = job.haul.route
  (from, to) = match route {
    :along(cut, fill) => (station_name(plan, cut), station_name(plan, fill))
    :from_pit(fill) => ("Borrow pit", station_name(plan, fill))
    :soil_to_tip(cut) | :rock_to_tip(cut) => (station_name(plan, cut), "Spoil tip")
  }

  HaulRow {
    number: job.number,
    material: if route is :rock_to_tip(_) { :rock } else { :soil },
    from,
    to,
    distance: if route is :along(cut, fill) {
      (plan.distance_at(cut) - plan.distance_at(fill)).abs()
    } else {
      none
    },
    volume: Tenths.units(job.haul.volume),
    loads: job.loads,
  }
}

pub fn HaulRow.summary(self) -> Text {
  "Haul {@number}: {@from} → {@to}, {figures.volume(@volume.units)} m³ in {@loads.with_noun("load", "loads")}"
}

pub fn hauls_as_csv(rows: [HaulRow]) -> Text {
  var writer = csv.Writer.for_people(',')
  writer.write_row([
    "Haul",
    "Material",
    "From",
    "To",
    "Distance (m)",
    "Volume in the ground (m3)",
    "Truckloads",
  ])
  for row in rows {
    distance = row.distance.map(metres => "{metres}") else ""
    writer.write_row([
      "{row.number}",
      row.material.label,
      row.from,
      row.to,
      distance,
      "{row.volume}",
      "{row.loads}",
    ])
  }

  writer.take_text()
}

fn station_name(plan: Plan, index: Size) -> Text {
  "Station {figures.distance(plan.distance_at(index))} m"
}
