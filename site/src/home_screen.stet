// The first screen, which lists the questions that this person may see.
import icons { Icon }
import ../../src/account
import ../../src/questions
import ./layout { Shell }

view HomeScreen() at "/" in Shell {
  live listed = await Server.questions.list()
  live is_facilitator = await Server.account.is_facilitator()

  <title>"Questions"</title>
  <header>
    <h1>"Questions"</h1>
    if @is_facilitator {
      <a class="button primary" href="/questions/new"><Icon name={icons.plus}/>"New question"</a>
    }
  </header>
  if @listed.is_empty() { <div class="empty"><h2>"No questions yet"</h2></div> }
  <ul class="list">
    for question in @listed {
      <li><a href="/questions/{question.id}">{question.title}</a></li>
    }
  </ul>
}
