// Who is on a question's panel, and which of them have submitted.
import avatar { Avatar }
import icons { Icon }
import text_search
import widgets/combobox
import ../../src/panels { Panelist }
import ../../src/people
import ../../src/questions { Details }

pub view Panel(question: Details) {
  live submitted = question.panel.count(panelist => panelist.has_submitted)
  live may_change = question.may_run and question.stage is not :closed

  <aside class="card stack panel" aria-label="Panel">
    <hgroup>
      <h2>"Panel"</h2>
      <p>
        if question.stage is :draft {
          "Choose who to ask. They'll see the question once it's open."
        } else {
          "{@submitted} of {question.panel.size} submitted"
        }
      </p>
    </hgroup>
    <ul class="list" tabindex="-1">
      for panelist in question.panel {
        <PanelistRow question={question} panelist={panelist} may_change={@may_change}/>
      }
    </ul>
    if @may_change { <AddToPanel question={question}/> }
  </aside>
}

view PanelistRow(question: Details, panelist: Panelist, may_change: Bool) {
  <li>
    <Avatar name={panelist.name}/>
    <div class="name">{panelist.name}</div>
    if panelist.has_submitted {
      <span class="status success">"Submitted"</span>
    } else if question.stage is :open {
      <span class="status">"Waiting"</span>
    } else if question.stage is :closed {
      <span class="status">"No answer"</span>
    }
    if may_change and not panelist.has_submitted {
      <button
        class="ghost icon small"
        aria-label="Remove {panelist.name}"
        data-tip="Take off the panel"
        on.click={await Server.panels.remove(question.id, panelist.id)}
      >
        <Icon name={icons.x}/>
      </button>
    }
  </li>
}

view AddToPanel(question: Details) {
  var search = ""
  var chosen: List<combobox.Option> = []
  live everyone = Server.people.list()

  // A few people may share a name, but never an address, so both are shown.
  live options = (@everyone else [])
    .filter(person => not person.is_disabled and not question.panel.any(it => it.id == person.id))
    .map(person => combobox.Option { value: person.id, label: "{person.name} ({person.email})" })
    .filter(option => text_search.contains(option.label, @search))

  <form
    on.submit={
      await Server.panels.add(question.id, @chosen.map(option => option.value))
      @chosen = []
    }
  >
    <combobox.MultiSelect
      aria-label="People to add"
      placeholder="Find by name or email"
      chosen={@chosen}
      options={@options}
      on.search={@search = value}
      on.change={@chosen = value}
    />
    <button disabled={@chosen.is_empty()}>"Add to the panel"</button>
  </form>
}
