// Says that a stored road couldn't be read, and offers its text.
import browser
import icons { Icon }
import ../rescue

pub view UnreadRoads() {
  if not rescue.unread_roads.is_empty() {
    <div class="alert warning unread-road" role="alert">
      <p>
        <b>"The page couldn't read your road"</b>
        " from this browser's storage, and started from the example instead. Download the stored text before you dismiss this, since it may be possible to mend."
      </p>
      <div class="row">
        for index, text in rescue.unread_roads key index {
          number = if rescue.unread_roads.size == 1 { "" } else { " ({index + 1})" }
          <button class="download" on.click={Files.download(File([text], "unread-road.json"))}>
            <Icon name={icons.download}/>"Download the stored text{number}"
          </button>
        }
        <button class="ghost" on.click={rescue.dismiss()}>"Dismiss"</button>
      </div>
    </div>
  }
}
