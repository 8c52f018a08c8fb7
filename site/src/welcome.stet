// What a visitor sees in place of any screen: the idea of the quiz, and the form to sign in.
import /share/scoring { Confidence, usual_points }
import ./confidence { Level, StakeText }
import ./sign_in { SignInForm }

pub view Welcome() {
  <main class="welcome">
    <div class="pitch">
      <h1>"How " <em>"sure"</em> " are you?"</h1>
      <p>
        "Pick an answer, and say how much you trust it. Find out what you know, and what you only thought you knew."
      </p>
      <ul class="wide-only">
        for level in Confidence.all {
          <li><Level level={level}/><StakeText stake={usual_points.stake(level)}/></li>
        }
      </ul>
    </div>
    <div class="door"><SignInForm/></div>
  </main>
}
