import widgets/toasts
import ./controls { Controls }
import ./scores { Commentary }
import ./stage { Stage }
import ./transport { Transport }

view Page() {
  <main class="dark">
    <header class="masthead">
      <h1>"Potato Letter Race"</h1>
      <p>"Fill the phrase, then bolt for the keyhole. Every tile comes out of the potato."</p>
    </header>
    <section class="arena" aria-label="The race"><Stage/><Commentary/><Transport/></section>
    <Controls/>
    <toasts.ToastList/>
  </main>
}
