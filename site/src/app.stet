import widgets/toasts
import widgets/tooltips
import ./chorus_form { ChorusForm }
import ./commands
import ./crane { Crane }
import ./floor_list { FloorList }
import ./following
import ./lift_panel { LiftPanel }
import ./office { Office }
import ./speakers { BrowserSpeakers, Speakers }
import ./takeaway { Takeaway }
import ./tower { Tower }
import ./transport { Transport }

with Speakers = BrowserSpeakers {}

view Page() {
  <div class="app dark" on.keydown={commands.press(event)}>
    <header>
      <hgroup>
        <h1>"The Key Change Crane"</h1>
        <p>"One chorus, hoisted through as many keys as you dare."</p>
      </hgroup>
      <Office/>
      <Transport/>
    </header>
    <main>
      <Panel><ChorusForm/><FloorList/><Takeaway/></Panel>
      <section class="scene" aria-label="Building site">
        <div class="site"><Tower/><Crane/></div>
      </section>
      <Panel class="rigging"><LiftPanel/></Panel>
    </main>
    <toasts.ToastList/>
    <tooltips.Tooltips/>
  </div>
}

view Panel(children: view(), ...div) {
  <div class="panel" on.pointerdown={following.stop()} on.focusin={following.stop()} ...>
    children()
  </div>
}
