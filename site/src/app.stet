import icons { Icon }
import site
import widgets/toasts
import ./art/backdrop { Backdrop }
import ./art/fox { FoxFace }
import ./state/desk
import ./state/keys
import ./state/sound
import ./views/atlas { Atlas }
import ./views/clearing { Clearing }
import ./views/controls { Controls }
import ./views/help { Help }
import ./views/talk { Talk }
import ./views/title { Title }
import ./views/workshop { Workshop }

const config = site.Config { base: "./" }

type Overlay = nothing | atlas | help

var overlay = Overlay.nothing

view Page() {
  <div class="page" on.keydown={keys.press_anywhere(event)}>
    <Backdrop/>
    <Masthead/>
    <main>
      <Title/>
      <Clearing/>
      <Controls/>
      if desk.is_making { <Workshop/> } else { <Talk/> }
    </main>
    if @overlay == :atlas { <Atlas on.close={@overlay = :nothing}/> }
    if @overlay == :help { <Help on.close={@overlay = :nothing}/> }
    <toasts.ToastList/>
  </div>
}

view Masthead() {
  <header class="masthead">
    <svg viewBox="-30 -35 60 60" aria-hidden="true"><FoxFace/></svg>
    <h1>"The Fox and His Escort"</h1>
    <nav>
      <button class="ghost" aria-label="Forests" on.click={@overlay = :atlas}>
        <Icon name={icons.trees}/><span class="wide-only">"Forests"</span>
      </button>
      <button class="ghost" aria-label="How to play" on.click={@overlay = :help}>
        <Icon name={icons.book_open}/><span class="wide-only">"How to play"</span>
      </button>
      <button
        class="ghost"
        aria-label="Turn the sound {if sound.is_on { "off" } else { "on" }}"
        on.click={sound.toggle()}
      >
        <Icon name={if sound.is_on { icons.volume_2 } else { icons.volume_x }}/>
      </button>
    </nav>
  </header>
}
