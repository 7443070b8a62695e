import widgets/toasts

import ./bar { Bar }
import ./header { Header }
import ./stage { Stage }
import ./summary { Summary }

view Page() {
  <main class="game light" style.--bar-height="{stage.screen.bar_height()}px">
    <Header/>
    <Stage/>
    <Bar/>
    if summary.is_open { <Summary/> }
    <toasts.ToastList/>
  </main>
}
