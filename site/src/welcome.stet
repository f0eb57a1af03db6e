// What a visitor sees.
import ../../share/kit { Colors }
import ./jersey { Jersey }
import ./layout { Ball }
import ./sign_in { SignInForm }

pub view Welcome() {
  <main class="flow welcome">
    <div class="showcase">
      <SignInForm/>
      <div class="stack pitch">
        <p class="brand"><Ball/>"Liga Jerseys"</p>
        <h1>"Your name. Your number."</h1>
        <p class="muted">
          "Order your jersey for the league, and rank the three numbers that you'd like. Returning players can keep theirs, and no two teammates get the same one."
        </p>
        <div class="court" aria-hidden="true">
          <Jersey
            colors={Colors { body: :royal, trim: :white }}
            pattern={:hem_stripes}
            lettering="SANTOS"
            number={7}
          />
          <Jersey
            colors={Colors { body: :red, trim: :gold }}
            pattern={:side_panels}
            lettering="REYES"
            number={23}
          />
          <Jersey
            colors={Colors { body: :gold, trim: :navy }}
            pattern={:hem_stripes}
            lettering="CRUZ"
            number={11}
          />
        </div>
      </div>
    </div>
  </main>
}
