// The first screen, which lists the questions that this person may see.
import icons { Icon }
import locale
import extra/data_table { DataTable }
import widgets/relative_time { RelativeTime }
import ../../src/account
import ../../src/questions { Summary }
import ./layout { Shell }

view HomeScreen() at "/" in Shell {
  live listed = await Server.questions.list()
  live is_facilitator = await Server.account.is_facilitator()
  live open = @listed.filter(it => it.stage is :open)
  live closed = @listed.filter(it => it.stage is :closed)

  <title>"Questions"</title>
  <header>
    <h1>"Questions"</h1>
    if @is_facilitator {
      <a class="button primary" href="/questions/new"><Icon name={icons.plus}/>"New question"</a>
    }
  </header>
  if @listed.is_empty() { <NoQuestions is_facilitator={@is_facilitator}/> }
  <Cards heading="Waiting for your answer" listed={@open.filter(it => it.awaits_me)}/>
  <Cards heading="Open" listed={@open.filter(it => not it.awaits_me)}/>
  <Cards heading="Drafts" listed={@listed.filter(it => it.stage is :draft)}/>
  if not @closed.is_empty() { <ClosedQuestions listed={@closed}/> }
}

view NoQuestions(is_facilitator: Bool) {
  <div class="empty">
    <Icon name={icons.mountain}/>
    <h2>"No questions yet"</h2>
    <p>
      if is_facilitator {
        "Invite your scientists under People, and then pose the first question."
      } else {
        "A question will appear here when a facilitator puts you on its panel."
      }
    </p>
  </div>
}

view Cards(heading: Str, listed: [Summary]) {
  if listed.is_empty() { return }
  <section>
    <h2>{heading}</h2>
    <ul class="cards">
      for question in listed { <li><Card question={question}/></li> }
    </ul>
  </section>
}

view Card(question: Summary) {
  <a class="card" class.awaited={question.awaits_me} href="/questions/{question.id}">
    <span class="eyebrow">{question.volcano}</span>
    <SupposingLine question={question}/>
    <h3>{question.title}</h3>
    if question.stage is :draft {
      <small class="muted">"{question.panel_size} on the panel"</small>
    } else {
      <progress
        aria-hidden="true"
        value="{question.submitted}"
        max="{question.panel_size}"
      ></progress>
      <small class="muted">
        "{question.submitted} of {question.panel_size} submitted · Opened "
        <RelativeTime at={question.since} is_past={true}/>
      </small>
    }
  </a>
}

view SupposingLine(question: Summary) {
  if question.supposing.is_empty() { return }
  <small class="supposed">"Supposing: {question.supposing}"</small>
}

view ClosedQuestions(listed: List<Summary>) {
  live columns = [
    data_table.column("title", "Question", cell_class: "wrap", also_shows: ["supposing"]),
    data_table.column("volcano", "Volcano", filter: true),
    data_table.column("since", "Closed"),
    data_table.column("submitted", "Answers"),
  ]
  live table = data_table.table(listed, question => question.id, @columns, default_sort: "-since")

  <section>
    <h2>"Closed"</h2>
    <DataTable table={@table} label="Closed questions">
      view cell(question, field) {
        match field {
          "title" => {
            <a class="row-link" href="/questions/{question.id}">{question.title}</a>
            <SupposingLine question={question}/>
          }
          "since" => "{locale.date_time(question.since)}"
          "submitted" => "{question.submitted} of {question.panel_size}"
          else => "{@table.cell_text(question, field)}"
        }
      }
    </DataTable>
  </section>
}
