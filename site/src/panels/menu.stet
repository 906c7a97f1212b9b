// The buttons along the top, and the dialogs that they open.
import icons { Icon }
import widgets/dialog
import ../game
import ../saved
import ./help { Help }
import ./playbill { Playbill }

pub view Menu() {
  <button class="ghost" aria-label="Ravines" on.click={game.open(:playbill)}>
    <Icon name={icons.map}/><span class="wide-only">"Ravines"</span>
  </button>
  <button class="ghost" aria-label="How to play" on.click={game.open(:help)}>
    <Icon name={icons.circle_help}/><span class="wide-only">"How to play"</span>
  </button>
  <button
    class="ghost icon"
    aria-label={if saved.is_muted { "Turn sound on" } else { "Turn sound off" }}
    on.click={saved.toggle_sound()}
  >
    <Icon name={if saved.is_muted { icons.volume_x } else { icons.volume_2 }}/>
  </button>
  if game.leaflet == :help { <Leaflet title="How to Play"><Help/></Leaflet> }
  if game.leaflet == :playbill {
    <Leaflet title="The Ravines"><Playbill on.pick={game.go_to(value)}/></Leaflet>
  }
}

view Leaflet(title: Str, children: view()) {
  <dialog.Dialog class="leaflet" aria-label={title} on.close={game.close_leaflet()}>
    <div class="masthead">
      <h2>{title}</h2>
      <button class="ghost icon" aria-label="Close" on.click={game.close_leaflet()}>
        <Icon name={icons.x}/>
      </button>
    </div>
    <div>children()</div>
  </dialog.Dialog>
}
