// Who is on a question's panel, and which of them have submitted.
import avatar { Avatar }
import icons { Icon }
import text_search
import widgets/combobox
import ../../src/panels { Panelist }
import ../../src/people { Person }
import ../../src/questions { Details }

pub view Panel(question: Details) {
  live submitted = question.panel.count(panelist => panelist.has_submitted)
  live may_change = question.may_run and question.stage is not :closed

  <aside class="card stack panel" aria-label="Panel">
    <hgroup>
      <h2>"Panel"</h2>
      <p>
        if question.stage is :draft {
          "Choose who to ask. They'll see the question once it's open."
        } else {
          "{@submitted} of {question.panel.size} submitted"
        }
      </p>
    </hgroup>
    if @may_change {
      <PanelToRun question={question}/>
    } else {
      <ul class="list">
        for panelist in question.panel {
          <PanelistRow question={question} panelist={panelist}/>
        }
      </ul>
    }
  </aside>
}

// Who is disabled comes from the list of people, which the server only sends to facilitators.
view PanelToRun(question: Details) {
  live everyone = Server.people.list()
  live disabled_ids =
    @everyone.map(all => Set.of(all.filter(it => it.is_disabled).map(it => it.id)))

  <ul class="list" tabindex="-1">
    for panelist in question.panel {
      <PanelistRow
        question={question}
        panelist={panelist}
        may_change={true}
        is_disabled={@disabled_ids?.has(panelist.id)}
      />
    }
  </ul>
  <AddToPanel question={question} everyone={@everyone else []}/>
}

// `is_disabled` is none until that list has come, and she isn't called "Waiting" before then.
view PanelistRow(
  question: Details,
  panelist: Panelist,
  may_change: Bool = false,
  is_disabled: Bool? = false,
) {
  <li>
    <Avatar name={panelist.name}/>
    <div class="name">{panelist.name}</div>
    if panelist.has_submitted {
      <span class="status success">"Submitted"</span>
    } else if is_disabled == true {
      <span class="status danger">"Disabled"</span>
    } else if question.stage is :open and is_disabled == false {
      <span class="status">"Waiting"</span>
    } else if question.stage is :closed {
      <span class="status">"No answer"</span>
    }
    if may_change and not panelist.has_submitted {
      <button
        class="ghost icon small"
        aria-label="Remove {panelist.name}"
        data-tip="Take off the panel"
        on.click={await Server.panels.remove(question.id, panelist.id)}
      >
        <Icon name={icons.x}/>
      </button>
    }
  </li>
}

view AddToPanel(question: Details, everyone: [Person]) {
  var search = ""
  var chosen: List<combobox.Option> = []

  // A few people may share a name, but never an address, so both are shown.
  live options = everyone
    .filter(person => not person.is_disabled and not question.panel.any(it => it.id == person.id))
    .map(person => combobox.Option { value: person.id, label: "{person.name} ({person.email})" })
    .filter(option => text_search.contains(option.label, @search))

  <form
    on.submit={
      await Server.panels.add(question.id, @chosen.map(option => option.value))
      @chosen = []
    }
  >
    <combobox.MultiSelect
      aria-label="People to add"
      placeholder="Find by name or email"
      chosen={@chosen}
      options={@options}
      on.search={@search = value}
      on.change={@chosen = value}
    />
    <button disabled={@chosen.is_empty()}>"Add to the panel"</button>
  </form>
}
