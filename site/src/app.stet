// An earthwork calculator for a short forest road. The arithmetic is in rules/, the road and its
// edits are in project.stet, and each part of the page is in views/.
import browser
import icons { Icon }
import page
import widgets/toasts
import widgets/tooltips
import ./changes
import ./project
import ./spare_zeros
import ./views/along { AlongTheRoad }
import ./views/design_form { DesignForm }
import ./views/haul_list { HaulList }
import ./views/overview { Overview }
import ./views/quantities { Quantities }
import ./views/sections { Sections }
import ./views/stations { Stations }
import ./views/toolbar { Toolbar }
import ./views/unread_roads { UnreadRoads }

view Page() {
  // The wide drawings have a unit to a pixel, so that their labels are one size on any screen.
  var drawing_width = 800.0

  task measure {
    await page.watch_rect("#sketch", box => if box is some(found) {
      @drawing_width = max(found.width, 240.0)
    })
  }

  <changes.Scope class="app" on.mount={spare_zeros.drop_within(element)}>
    <header class="masthead">
      <Icon name={icons.mountain}/>
      <h1>"Cut and Fill Balance"</h1>
      <p>"Find the height at which a road's digging builds its own embankments."</p>
      <Toolbar/>
    </header>
    <UnreadRoads/>
    <main>
      <Overview plan={project.shown} width={@drawing_width}/>
      <div class="entries">
        <Stations/>
        <DesignForm design={project.current.design}/>
      </div>
      <div class="results">
        <AlongTheRoad plan={project.shown} width={@drawing_width}/>
        <HaulList plan={project.shown}/>
        <Sections plan={project.shown}/>
        <Quantities plan={project.shown}/>
      </div>
    </main>
    <toasts.ToastList/>
    <tooltips.Tooltips/>
  </changes.Scope>
}
