// The first screen, which lists the questions that this person may see.
import ../../src/questions
import ./layout { Shell }

view HomeScreen() at "/" in Shell {
  live listed = await Server.questions.list()

  <title>"Questions"</title>
  <h1>"Questions"</h1>
  if @listed.is_empty() { <div class="empty"><h2>"No questions yet"</h2></div> }
  <ul class="list">
    for question in @listed { <li>{question.title}</li> }
  </ul>
}
