// The attendant's screen.
import ./layout { Shell }
import ../../src/answers

view LookupScreen() at "/" in Shell {
  live book = await Server.answers.approved()

  <h1>"Which lot?"</h1>
  if @book.list(:pass).is_empty() { <p class="empty">"There's nothing to pick from yet."</p> }
}
