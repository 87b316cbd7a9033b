// The Raindrop Derby: two players flick drops at a misted window, and race them to the sill.
import icons { Icon }
import widgets/dialog
import widgets/toasts
import ./address  // This is only here so that its task runs.
import ./help_view { Help }
import ./incoming
import ./pane_view { Glass }
import ./presses
import ./rules/link { Link }
import ./score_view { Ledger, Scores }
import ./sound
import ./starting
import ./thinking { RandomWhims, Whims }
import ./turn_view { Commentary, LengthPicker, OpponentPicker, Turn }

// A link is taken only if it follows from what's kept, or if the player has agreed to use it.
claim before incoming.take_link(link, own_color) {
  Link.fit(self: link) returned :follows(own_color) or dialog.confirm returned true
}

with Whims = RandomWhims {}

view Page() {
  var shows_help = false

  <presses.Main class="derby dark">
    <h1>"The Raindrop Derby"</h1>
    <Scores/>
    <Glass/>
    <Turn/>
    <Commentary/>
    <Ledger/>
    <div class="choices">
      <OpponentPicker/>
      <LengthPicker/>
    </div>
    <footer class="tools">
      <button class="ghost small" on.click={@shows_help = true}>
        <Icon name={icons.circle_question_mark}/>
        "How to play"
      </button>
      <button class="ghost small" on.click={await starting.again(:new_window)}>
        <Icon name={icons.rotate_ccw}/>
        "New derby"
      </button>
      <button class="ghost small" on.click={sound.toggle()}>
        <Icon name={if sound.is_on { icons.volume_2 } else { icons.volume_x }}/>
        if sound.is_on { "Mute" } else { "Unmute" }
      </button>
    </footer>
    if @shows_help { <Help on.close={@shows_help = false}/> }
    <dialog.ConfirmDialog/>
    <toasts.ToastList/>
  </presses.Main>
}
