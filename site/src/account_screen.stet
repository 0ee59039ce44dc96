// A user's own account.
import editing { Draft }
import locale
import text_search
import widgets/combobox
import widgets/toasts
import ../../src/account
import ../../src/alerts
import ../../src/profile { Profile }
import ./layout { Field, Shell }

view AccountScreen() at "/account" in Shell {
  live saved = await Server.profile.mine()
  live are_alerts_on = await Server.alerts.are_on()

  <title>"Your account"</title>
  <h1>"Your account"</h1>
  <div class="columns top">
    <div class="card stack">
      <h2>"Where letters reach you"</h2>
      <ProfileForm saved={@saved} on.save={toasts.show("Saved.", kind: :success)}/>
    </div>
    <div class="stack">
      <AlertChoice saved={@are_alerts_on}/>
      <PasswordForm/>
    </div>
  </div>
}

pub view ProfileForm(saved: Profile, button: Str = "Save", on.save) {
  var device_zone = locale.zone_name()
  var draft =
    Draft.of(saved).preset((edit new) => if saved.zone is none { new.zone.set(@device_zone) })
  var search = ""

  // The form can't be sent while a query is loading, and pressing its button resets the search. So
  // the zones come all at once, and are searched here.
  live zones = Server.profile.zones()

  <form
    edits={edit @draft}
    key={1}
    on.submit={
      await Server.profile.update(form)
      await on.save()
    }
  >
    <Field label="Your name" value={edit @draft.name} required autocomplete="name"/>
    <div>
      <label>
        "Postal address"
        <textarea
          class="typed"
          value={edit @draft.address}
          autocomplete="street-address"
        ></textarea>
      </label>
      <small class="muted">"Only your opponents see this, while your game is in play."</small>
    </div>
    <div>
      <div class="row zone-label">
        <label for="zone">"Time zone"</label>
        if @draft.zone.value() is some(zone) and zone != saved.zone {
          <span class="badge warning">"Not saved yet"</span>
        }
      </div>
      <combobox.SelectField
        id="zone"
        aria-describedby="zone-hint"
        value={edit @draft.zone}
        options={@zones.map(names => zone_options(names, @search))}
        saved={(if saved.zone is none { @device_zone } else { saved.zone }).map(zone_option)}
        on.search={@search = value}
      />
      <small id="zone-hint" class="muted">{day_change(saved.zone)}</small>
    </div>
    <footer><button class="primary">{button}</button></footer>
  </form>
}

fn day_change(saved_zone: Text?) -> Text {
  zone = saved_zone else return "With no zone saved, your days change at midnight UTC."
  "Your days change at midnight in {zone_label(zone)}."
}

fn zone_label(name: Str) -> Text { name.replace("_", " ") }

fn zone_option(name: Text) -> combobox.Option {
  combobox.Option { value: name, label: zone_label(name) }
}

fn zone_options(names: [Text], search: Str) -> List<combobox.Option> {
  // `text_search.contains` would fold the search again for each zone, and it can be megabytes long.
  wanted = text_search.fold(search)
  var found = names.map(zone_option).filter(it => text_search.fold(it.label).contains(wanted))
  found.truncate(30)
  found
}

view AlertChoice(saved: Bool) {
  live is_on = Server.alerts.turn.pending.last()?.args.is_on else saved

  <div class="card stack">
    <h2>"Email"</h2>
    <label>
      <input type="checkbox" checked={@is_on} on.change={Server.alerts.turn(checked)}/>
      "Email me when a letter is on its way"
    </label>
    <small class="muted">
      "You're still emailed about starts, questions, claims, rulings, results and leave."
    </small>
  </div>
}

view PasswordForm() {
  <form
    class="card"
    on.submit={
      await Server.account.change_password(form)
      form.reset()
      toasts.show("Your password has been changed.", kind: :success)
    }
  >
    <h2>"Password"</h2>
    <Field
      label="Current password"
      name="old_password"
      type="password"
      required
      autocomplete="current-password"
    />
    <Field
      label="New password"
      name="new_password"
      type="password"
      required
      autocomplete="new-password"
    />
    <footer><button>"Change password"</button></footer>
  </form>
}
