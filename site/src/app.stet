import widgets/toasts
import widgets/tooltips

import ./bar { Bar }
import ./header { Header }
import ./help { Help }
import ./stage { Stage }
import ./summary { Summary }

view Page() {
  <main
    class="game light"
    style.--bar-height="{stage.screen.bar_height()}px"
    on.keydown={help.hear(event)}
  >
    <Header/>
    <Stage/>
    <Bar/>
    if summary.is_open { <Summary/> }
    if help.is_open { <Help/> }
    <toasts.ToastList/>
    <tooltips.Tooltips/>
  </main>
}
