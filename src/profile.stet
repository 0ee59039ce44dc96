// A user's name, where their letters go, and which calendar they live by.
import calls { Edit }
import tzdata
import server/backend { User }
import server/private_rows { Private }
import ./access
import ./state { Address, State, UserName }

pub data Profile { name: UserName, address: Address?, zone: Text? }

export query mine(user: User, db: State) -> Profile {
  Profile {
    name: db.names.get(user.id) else panic("every account is given a name"),
    address: access.own_address(db, user),
    zone: db.zones.get(user.id),
  }
}

export mutation update(user: User, edit db: State, change: Edit<Profile>) -> Profile {
  profile = change.over(mine(user, db))
  db.names.put(user.id, profile.name)
  match profile.address {
    some(address) => db.addresses.put(user.id, Private(user.id, address))
    none if db.is_playing(user.id) => fail calls.invalid(
      "Your opponents need an address until your games are over.",
      field: "address",
    )
    none => db.addresses.remove(user.id)
  }

  match profile.zone {
    some(zone) if tzdata.load(zone) is not none => db.zones.put(user.id, zone)
    some(_) => fail calls.invalid("Choose one of the time zones in the list.", field: "zone")
    none => db.zones.remove(user.id)
  }

  profile
}

export query zones(_: User) -> List<Text> { tzdata.names() }
