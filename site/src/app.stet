import widgets/toasts
import widgets/tooltips
import ./controls { Controls }
import ./game
import ./match_controls { HeatBanner }
import ./rules/ration { climb_length }
import ./scores { Commentary }
import ./stage { Stage }
import ./transport { Transport }

view Page() {
  <main class="dark">
    <header class="masthead">
      <h1>"Potato Letter Race"</h1>
      <p>
        "Each potato spends its own tiles on your words. The last climb to the keyhole costs "
        "{climb_length} more, so hogs beware."
      </p>
    </header>
    <section id="arena" class="arena" aria-label="The race">
      <div class="scene">
        <Stage/>
        if game.is_match { <HeatBanner/> }
        <Commentary/>
      </div>
      <Transport/>
    </section>
    <Controls/>
    <toasts.ToastList/>
    <tooltips.Tooltips/>
  </main>
}
