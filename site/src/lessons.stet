// Four puzzles of one move each, which teach how the light behaves.
import widgets/tabs
import ../../share/optics { Angle, Brightness }
import ../../share/round { Move, Side }
import ./bench { Stack }
import ./play_area { Hand, PlayArea }

table Lesson | title: Str | side: Side | goal: Brightness {
  cross      | "Cross"    | :shade     | 0
  rescue     | "Rescue"   | :glow      | 64
  align      | "Align"    | :glow      | 64
  deduce     | "Deduce"   | :glow      | 32
}

table Lesson.puzzle(self) -> Str {
  :cross  => "You're Shade. Put the crystal out with one filter."
  :rescue => "You're Glow, and these two are crossed. Add a filter, and bring the light back."
  :align  => "You're Glow, and you have to play. Add a filter without losing any light."
  :deduce => "The crystal went dark when filter 3 went in. Work out its angle, and relight the crystal."
}

table Lesson.moral(self) -> Str {
  :cross  => "One crossed pair, anywhere in the stack, stops all of the light."
  :rescue => "The new filter is 45° from both neighbors, so half of a half gets through."
  :align  => "A filter beside its twin costs nothing."
  :deduce => "Only 135° crosses 45°. In a match, that's how you read your rival's filters."
}

table Lesson.angles(self) -> List<Angle> {
  :cross  => [:deg0]
  :rescue => [:deg0, :deg90]
  :align  => [:deg0, :deg45, :deg90]
  :deduce => [:deg0, :deg45, :deg135]
}

table Lesson.hand(self) -> List<Angle> {
  :cross or :rescue => Angle.all
  :align or :deduce => [:deg90, :deg135]
}

fn Lesson.stack(self, tried: Move?) -> Stack {
  var stack = Stack.face_up(@angles())
  if tried is some(move) { return stack.with_added(@side, move) }
  if self == :deduce { stack.pieces[2].angle = none }
  stack
}

pub view Lessons() {
  var lesson = Lesson.cross

  <tabs.Tabs
    id="lessons"
    aria-label="Lessons"
    items={Lesson.all}
    selected={@lesson}
    on.select={@lesson = value}
  >
    view label(tab) { "{Int(tab) + 1}. {tab.title}" }
  </tabs.Tabs>
  <tabs.Panel id="lessons" class="stack">
    <Puzzle key={@lesson} lesson={@lesson} on.next={@lesson = value}/>
  </tabs.Panel>
}

view Puzzle(lesson: Lesson, on.next: Lesson) {
  var tried: Move? = none
  live stack = lesson.stack(@tried)
  live hand: Hand? = if @tried is none {
    Hand { side: lesson.side, angles: lesson.hand(), may_move: true }
  } else {
    none
  }

  <p>{lesson.puzzle()}</p>
  <PlayArea stack={@stack} hand={@hand} on.place={@tried = value}/>
  if @tried is not none {
    <div class="row">
      if @stack.brightness != lesson.goal {
        <p role="status">"That leaves {@stack.brightness} units, and you can get {lesson.goal}."</p>
        <button class="end" on.click={@tried = none}>"Try again"</button>
      } else {
        <p role="status"><b class="success">"That's it. "</b>{lesson.moral()}</p>
        if Lesson.all.get(Int(lesson) + 1) is some(next) {
          <button class="primary end" on.click={on.next(next)}>"Next lesson"</button>
        } else {
          <a class="button primary end" href="/practice">"Play the computer"</a>
        }
      }
    </div>
  }
}
