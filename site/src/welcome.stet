// What a visitor sees first: the game's one surprise, and the sign-in form.
import ../../share/round { Move }
import ./bench { Bench, Stack }
import ./sign_in { SignInForm }

pub view Welcome() {
  var is_parted = false

  <div class="welcome">
    <div class="stack pitch">
      <hgroup>
        <h1>"Add a filter." <br/> <em>"Get more light."</em></h1>
        <p>
          "One of you wants the crystal to glow, and the other wants it dark. Take turns slipping hidden filters into the beam, and read your rival's angles from the light alone."
        </p>
      </hgroup>
      <Bench stack={demonstration(@is_parted)}/>
      <div class="row">
        <button on.click={@is_parted = not @is_parted}>
          if @is_parted { "Take it out again" } else { "Slip one between them" }
        </button>
        <a href="/practice">"Or play the computer now"</a>
      </div>
    </div>
    <SignInForm/>
  </div>
}

fn demonstration(is_parted: Bool) -> Stack {
  crossed = Stack.face_up([:deg0, :deg90])
  if is_parted { crossed.with_added(:glow, Move { angle: :deg45, gap: 1 }) } else { crossed }
}
