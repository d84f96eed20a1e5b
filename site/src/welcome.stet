// What a visitor sees.
import icons { Icon }
import ./sheep { Sheep }
import ./sign_in { SignInForm }

pub view Welcome() {
  <main class="welcome">
    <div class="stack">
      <Sheep/>
      <h1>"Woolshed"</h1>
      <p class="lead">"Fast hands or a clean fleece? See which one won the day."</p>
      <ul>
        <li><Icon name={icons.timer}/>"The timekeeper clocks each run."</li>
        <li><Icon name={icons.scissors}/>"The board judge counts faults as they shear."</li>
        <li><Icon name={icons.fence}/>"The pen judge checks the sheep, and sees no names."</li>
        <li><Icon name={icons.trophy}/>"The lowest total wins."</li>
      </ul>
    </div>
    <SignInForm/>
  </main>
}
