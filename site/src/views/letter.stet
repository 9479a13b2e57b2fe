// A line's name, on its color.
import ../rules/network { Count }
import ../rules/words
import ./shapes

pub view Letter(number: Count) {
  <b class="letter tone-{shapes.tone(number)}">{words.line_name(number)}</b>
}
