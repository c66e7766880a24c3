// What a player thinks one of their rival's filters may be.
import icons { Icon }
import widgets/menus
import ../../share/game { RoundNumber }
import ../../share/mark { Mark }
import ../../share/optics { Angle }
import ./bench { Piece }

pub view PencilMarks(piece: Piece, round: RoundNumber, marks: [Mark], on.mark: (Mark, Bool)) {
  live options = Angle.all.map(angle => Mark { round, filter: piece.number, angle })
  live marked = @options.filter(option => marks.has(option)).map(mark => mark.angle)
  live summary = @marked.map(angle => "{angle.degrees}").join("/")

  if piece.angle is some(actual) {
    if @marked.has(actual) {
      <small class="guess success">"✓ {@summary}"</small>
    } else if not @marked.is_empty() {
      <small class="guess danger">"✗ {@summary}"</small>
    }
  } else {
    <menus.Menu
      class="ghost small pencil"
      aria-label="Pencil marks for filter {piece.number}"
      popup_label="It could be"
    >
      view label() {
        if @marked.is_empty() {
          <Icon name={icons.pencil}/>
        } else {
          <span class="guess">"{@summary}?"</span>
        }
      }
      for option in @options key option.angle {
        <menus.CheckboxItem
          checked={marks.has(option)}
          on.click={on.mark((option, not marks.has(option)))}
        >
          "Could be {option.angle.degrees}°"
        </menus.CheckboxItem>
      }
    </menus.Menu>
  }
}
