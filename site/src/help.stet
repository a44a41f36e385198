// The rules, the keys and the word list.
import widgets/shortcuts
import ./keys
import ./rules/words

const most_shown = 80

pub view Help() {
  <div class="help">
    <section>
      <p>"Drop the sleeping cat's basket through the red front door."</p>
      <ol>
        <li>"Read a straight word of three or more letters: up, down, left or right."</li>
        <li>"It vanishes, and the room of its first letter now falls the way that you read."</li>
        <li>"Whatever tumbles through a doorway falls the next room's way."</li>
        <li>
          "When two things want one square at once, the higher gets it, or else the one on the left."
        </li>
        <li>
          "A thing that circles stops at the first square it sees twice, until your next word."
        </li>
        <li>"The front door opens only for the cat."</li>
      </ol>
      <h3>"Keys"</h3>
      <p>"Press Space on a word's first letter, and again on its last."</p>
      <shortcuts.Sheet commands={keys.commands}/>
    </section>
    <WordList/>
  </div>
}

view WordList() {
  var typed = ""
  live start = @typed.trim().upper_ascii()
  live matches = words.list.sorted.filter(word => word.starts_with(@start))

  <section>
    <label>
      "Look in the word list" <input type="search" placeholder="First letters" value={edit @typed}/>
    </label>
    <p class="muted tally">
      if @matches.is_empty() {
        "No word on the list starts that way."
      } else if @matches.size > most_shown {
        "The first {most_shown} of {@matches.size.with_commas()} words"
      } else {
        {@matches.size.with_noun("word", "words")}
      }
    </p>
    <p class="matches">{@matches[..min(@matches.size, most_shown)].join(" ")}</p>
  </section>
}
