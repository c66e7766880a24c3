// How to play. It needs no account.
import ../../share/optics { Angle }
import ./drawings { Crystal, Disc }
import ./layout { Shell }
import ./lessons { Lessons }

view Learn() at "/learn" in Shell {
  <title>"How to play"</title>
  <hgroup>
    <h1>"How to play"</h1>
    <p>
      "A beam of 256 units shines through a stack of filters at a crystal. Only neighbors matter."
    </p>
  </hgroup>
  <ul class="pairs">
    <Pair second={:deg0} name="Aligned" passes="all"/>
    <Pair second={:deg45} name="45° apart" passes="half"/>
    <Pair second={:deg90} name="Crossed" passes="none"/>
  </ul>
  <section>
    <h2>"Try it"</h2>
    <Lessons/>
  </section>
  <section>
    <h2>"A match"</h2>
    <ol class="steps">
      <li>
        <b>"Take sides. "</b>
        "Glow wants the crystal bright, and Shade wants it dark. Each holds four filters: 0°, 45°, 90° and 135°. The angles wrap around, so 135° is 45° from 0°."
      </li>
      <li>
        <b>"Take turns. "</b>
        "Starting with Shade, slip one filter in face down, anywhere in the stack. You see your own angles and the crystal, and have to work out the rest."
      </li>
      <li>
        <b>"Turn them over. "</b>
        "After the eighth filter every angle is shown, and Glow scores the light that's left."
      </li>
      <li>
        <b>"Swap. "</b>
        "Play again on the other side. The brighter finish wins, and equal ones draw."
      </li>
    </ol>
  </section>
}

view Pair(second: Angle, name: Str, passes: Str) {
  live brightness = optics.brightness([:deg0, second])

  <li class="card">
    <div class="figure">
      <Disc angle={:deg0} side={:shade}/>
      <Disc angle={second} side={:glow}/>
      <Crystal brightness={@brightness}/>
    </div>
    <p><b>{name}</b><small class="muted">"passes {passes}: {@brightness}"</small></p>
  </li>
}
