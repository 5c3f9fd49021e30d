// An earthwork calculator for a short forest road. The arithmetic is in rules/, the state is in
// project.stet, and each part of the page is in views/.
import icons { Icon }
import widgets/toasts
import ./project
import ./views/along { AlongTheRoad }
import ./views/design_form { DesignForm }
import ./views/haul_list { HaulList }
import ./views/sections { Sections }
import ./views/stations { Stations }
import ./views/verdict { Totals, Verdict }

view Page() {
  <div class="app">
    <header class="masthead">
      <Icon name={icons.mountain}/>
      <h1>"Cut and Fill Balance"</h1>
      <p>"Find the height at which a road's digging builds its own embankments."</p>
    </header>
    <main>
      <section class="sheet answer" aria-label="The balance">
        <Verdict/>
        <Totals plan={project.shown}/>
      </section>
      <div class="entries">
        <Stations/>
        <DesignForm design={project.current.design}/>
      </div>
      <div class="results">
        <AlongTheRoad plan={project.shown}/>
        <HaulList plan={project.shown}/>
        <Sections plan={project.shown}/>
      </div>
    </main>
    <toasts.ToastList/>
  </div>
}
