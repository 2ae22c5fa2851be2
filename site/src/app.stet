import ./chorus_form { ChorusForm }
import ./crane { Crane }
import ./floor_list { FloorList }
import ./lift_panel { LiftPanel }
import ./speakers { BrowserSpeakers, Speakers }
import ./tower { Tower }
import ./transport { Transport }

with Speakers = BrowserSpeakers {}

view Page() {
  <div class="app dark">
    <header>
      <hgroup>
        <h1>"The Key Change Crane"</h1>
        <p>"One chorus, hoisted through as many keys as you dare."</p>
      </hgroup>
      <Transport/>
    </header>
    <main>
      <div class="panel plans"><ChorusForm/><FloorList/></div>
      <section class="scene" aria-label="Building site">
        <div class="site"><Tower/><Crane/></div>
      </section>
      <div class="panel rigging"><LiftPanel/></div>
    </main>
  </div>
}
