// Where a planner keeps one school's details.
import avatar { Avatar }
import calls
import editing { Draft }
import text_search
import widgets/combobox
import widgets/dialog
import widgets/toasts
import ../../src/people { Person }
import ../../src/schools { SchoolSettings }
import ./departure_fields { DepartureFields }
import ./layout { Setting, Shell }
import ./others_edits
import ./profile_fields { ProfileFields }

view SchoolScreen(id: Text) at "/schools/{id}" in Shell {
  live school = await Server.schools.settings(id)
  live everyone = await Server.people.list()

  <title>{@school.profile.name}</title>
  <header>
    <h1>{@school.profile.name}</h1>
    if @school.is_in_lottery { <a class="button" href="/sheets/{id}">"Open its sheet"</a> }
  </header>
  <Setting title="Details" purpose="Visitors see the name and the neighborhood.">
    <ProfileForm school={@school}/>
  </Setting>
  <Setting title="Principals" purpose="Only these people can fill in the school's sheet.">
    <Principals school={@school} everyone={@everyone}/>
  </Setting>
  <Setting
    title="Expected departures"
    purpose="The district's numbers apply, unless this school loses more or fewer pupils than most."
  >
    <DeparturesForm school={@school}/>
  </Setting>
  <Setting
    title="Taking part"
    purpose="A school that's out of the lottery is hidden from visitors, and its sheet is put away. Nothing is deleted."
  >
    <TakingPart school={@school}/>
  </Setting>
}

view ProfileForm(school: SchoolSettings) {
  var draft = Draft.of(school.profile)

  <form
    edits={edit @draft}
    key={school.id}
    on.submit={
      await Server.schools.set_profile(school.id, form)
      toasts.show("The details are saved.", kind: :success)
    }
  >
    <ProfileFields profile={edit @draft}/>
    <footer><button>"Save details"</button></footer>
  </form>
}

view Principals(school: SchoolSettings, everyone: [Person]) {
  var search = ""
  live principals = everyone.filter(person => school.principal_ids.has(person.id))
  live candidates = everyone.filter(person => {
    person.role is :principal
      and not person.is_disabled
      and not school.principal_ids.has(person.id)
      and text_search.contains("{person.name} {person.email}", @search)
  })

  if not @principals.is_empty() {
    <ul class="list">
      for person in @principals {
        <li>
          <Avatar name={person.name}/>
          <div>{person.name}<small>{person.email}</small></div>
          <button
            class="ghost small"
            aria-label="Remove {person.name}"
            on.click={await Server.schools.remove_principal(school.id, person.id)}
          >
            "Remove"
          </button>
        </li>
      }
    </ul>
  }
  <combobox.Combobox
    aria-label="Add a principal"
    placeholder="Add a principal by name or email"
    mode={:auto_highlight}
    no_options="No other principal matches."
    text={@search}
    options={@candidates}
    on.input={@search = value}
    on.pick={
      @search = ""
      await Server.schools.add_principal(school.id, value.id)
    }
  >
    view row(person) { "{person.name} ({person.email})" }
  </combobox.Combobox>
  <small class="muted">"Someone new? " <a href="/people">"Invite them"</a> " first."</small>
}

view DeparturesForm(school: SchoolSettings) {
  var draft = Draft.of(school.departures)
  live are_own = @draft.are_own.value() else false

  // A draft holds on to what was typed for a step, even once that has no field.
  task drop_hidden_typing {
    restart on @are_own, school

    for step, row in school.departures.rows {
      has_field = @are_own and Int(school.profile.lowest) <= step < Int(school.profile.highest)
      if not has_field { @draft.rows[step].leaving.set(row.leaving) }
    }
  }

  <form
    edits={edit @draft}
    key={school.id}
    on.submit={
      await Server.schools.set_departures(school.id, form)
      toasts.show("The departures are saved.", kind: :success)
    }
  >
    <label>
      <input type="checkbox" role="switch" checked={edit @draft.are_own}/>
      "This school has its own numbers"
    </label>
    if @are_own {
      <DepartureFields
        rows={edit @draft.rows}
        saved={school.departures.rows}
        lowest={school.profile.lowest}
        highest={school.profile.highest}
      />
    }
    <footer>
      <button on.click={if @are_own { others_edits.take_in_for_school(form) }}>
        "Save departures"
      </button>
    </footer>
  </form>
}

view TakingPart(school: SchoolSettings) {
  fn take_out() {
    question = "Take {school.profile.name} out of the lottery?"
    if await dialog.confirm(
      question,
      detail: "Visitors will no longer see its places.",
      accept: "Take it out",
      is_destructive: true,
    ) {
      await Server.schools.set_in_lottery(school.id, false)
    }
  }

  <div>
    if school.is_in_lottery {
      <button on.click={await take_out()}>"Take out of the lottery"</button>
    } else {
      <button class="primary" on.click={await Server.schools.set_in_lottery(school.id, true)}>
        "Put back in the lottery"
      </button>
    }
  </div>
}
