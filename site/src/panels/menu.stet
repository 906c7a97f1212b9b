// The buttons along the top, and the dialogs that they open.
import icons { Icon }
import widgets/dialog
import ../game
import ../leaflets
import ../saved
import ./help { Help }
import ./playbill { Playbill }

pub view Menu() {
  <button class="ghost" aria-label="Ravines" on.click={leaflets.open(:playbill)}>
    <Icon name={icons.map}/><span class="wide-only">"Ravines"</span>
  </button>
  <button class="ghost" aria-label="How to play" on.click={leaflets.open(:help)}>
    <Icon name={icons.circle_help}/><span class="wide-only">"How to play"</span>
  </button>
  <button
    class="ghost icon"
    aria-label={if saved.is_muted { "Turn sound on" } else { "Turn sound off" }}
    on.click={saved.toggle_sound()}
  >
    <Icon name={if saved.is_muted { icons.volume_x } else { icons.volume_2 }}/>
  </button>
  if leaflets.shown == :help { <Leaflet title="How to Play"><Help/></Leaflet> }
  if leaflets.shown == :playbill {
    <Leaflet title="The Ravines"><Playbill on.pick={game.go_to(value)}/></Leaflet>
  }
}

view Leaflet(title: Str, children: view()) {
  <dialog.Dialog class="leaflet" aria-label={title} on.close={leaflets.close()}>
    <div class="masthead">
      <h2>{title}</h2>
      <button class="ghost icon" aria-label="Close" on.click={leaflets.close()}>
        <Icon name={icons.x}/>
      </button>
    </div>
    <div>children()</div>
  </dialog.Dialog>
}
