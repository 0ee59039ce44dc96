// A tournament that hasn't started: who has entered, and what the viewer can do about it.
import avatar { Avatar }
import calls
import locale
import router
import widgets/dialog
import ../../src/account { Contact }
import ../../src/entries
import ../../src/pairings
import ../../src/profile
import ../../src/tournaments { Listing }
import ./account_screen { ProfileForm }
import ./contact_list
import ./layout { Field }
import ./wording

pub view Entries(listing: Listing, contacts: List<Contact>) {
  <div class="columns top">
    <div class="card stack wide">
      <h2>"Entries"</h2>
      <p class="muted">{wording.places(listing)}</p>
      <ul class="list entrants">
        for entrant in listing.entrants {
          <li tabindex="-1">
            <Avatar name={entrant.name}/>
            <div>
              <span class="name">{entrant.name}</span>
              if contact_list.email_of(entrant, contacts) is some(email) { <small>{email}</small> }
            </div>
            if listing.is_directing {
              <button
                class="ghost small"
                aria-label="Turn down {contact_list.label(entrant, contacts)}"
                on.click={await Server.entries.withdraw(listing.id, entrant.id)}
              >
                "Turn down"
              </button>
            }
          </li>
        }
      </ul>
    </div>
    <div class="card stack">
      if listing.is_directing {
        <DirectorsPart listing={listing}/>
      } else {
        <OwnEntry listing={listing}/>
      }
    </div>
  </div>
}

view OwnEntry(listing: Listing) {
  live me = Server.account.me()
  var is_asking_address = false

  if listing.is_entered {
    <h2>"You're in"</h2>
    <p>"Your games will be on your desk when {listing.director} starts the tournament."</p>
    if @me is some(me) {
      <button on.click={await Server.entries.withdraw(listing.id, me.id)}>"Withdraw"</button>
    }
  } else if listing.may_enter {
    <h2>"Play in this tournament"</h2>
    <p>"You'll play every other entrant by letter, and all your games begin on the same day."</p>
    <button
      class="primary"
      on.click={
        if @me?.has_address == false {
          @is_asking_address = true
        } else {
          await Server.entries.enter(listing.id)
        }
      }
    >
      "Enter"
    </button>
  } else {
    <h2>"Entries are closed"</h2>
    <p>"There's no place for you in this one, but you can follow its games here once it starts."</p>
  }
  if @is_asking_address {
    <AddressDialog tournament_id={listing.id} on.close={@is_asking_address = false}/>
  }
}

view AddressDialog(tournament_id: Text, on.close) {
  live saved = Server.profile.mine()

  <dialog.Dialog aria-label="Your address" on.close={on.close()}>
    <div class="stack">
      <h2>"Where should your opponents write?"</h2>
      if @saved is some(saved) {
        <ProfileForm
          saved={saved}
          button="Save and enter"
          on.save={
            await Server.entries.enter(tournament_id)
            await on.close()
          }
        />
      }
    </div>
  </dialog.Dialog>
}

view DirectorsPart(listing: Listing) {
  live decision = calls.deciding_on(listing)
  var next_week = locale.local_date(Clock.now() + 168h)

  <h2>"You're the director"</h2>
  <p>"Starting pairs everyone and closes entries. White's clocks run from the first day."</p>
  <form on.submit={await Server.pairings.start(@decision.seen, form)}>
    <Field label="First day" name="first_day" type="date" value={@next_week} required/>
    <button class="primary">"Start the tournament"</button>
  </form>
  <button
    class="ghost danger"
    on.click={
      question = "Cancel {listing.terms.name}?"
      if await dialog.confirm(
        question,
        accept: "Cancel it",
        decline: "Keep it",
        is_destructive: true,
      ) {
        await Server.tournaments.cancel(@decision.seen)
        router.push("/tournaments")
      }
    }
  >
    "Cancel the tournament"
  </button>
}
