import site
import widgets/toasts
import ./art/backdrop { Backdrop }
import ./art/fox { FoxFace }
import ./views/clearing { Clearing }
import ./views/controls { Controls }
import ./views/talk { Talk }
import ./views/title { Title }

const config = site.Config { base: "./" }

view Page() {
  <div class="page">
    <Backdrop/>
    <header class="masthead">
      <svg viewBox="-30 -35 60 60" aria-hidden="true"><FoxFace/></svg>
      <h1>"The Fox and His Escort"</h1>
    </header>
    <main>
      <Title/>
      <Clearing/>
      <Controls/>
      <Talk/>
    </main>
    <toasts.ToastList/>
  </div>
}
