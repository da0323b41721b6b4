// The people, houses, realms and titles of one game. Nothing is ever removed from these lists, so
// an id is a position in one of them.
import json { Json }
import ./charter { Seed }
import ./law { Law }

pub type PersonId = distinct u32
pub type HouseId = distinct u32
pub type RealmId = distinct u32

pub PersonId is Json
pub HouseId is Json
pub RealmId is Json

pub const first_year = 1200
pub const adult_age = 16

pub type Sex = male | female

// `house` is the house that the couple's children belong to.
pub data Marriage { spouse: PersonId, house: HouseId }

pub data Wardship { guardian: PersonId, since: Int }

pub data Person {
  name: Text,
  sex: Sex,
  born: Int,
  died: Int? = none,
  house: HouseId? = none,  // Gentry who marry in have no house.
  parents: List<PersonId> = [],
  blood: List<RealmId> = [],   // The realms whose founders they descend from.
  marriage: Marriage? = none,  // Their latest, even if a death has ended it.
  renounced: List<RealmId> = [],
  wardship: Wardship? = none,
  raised_by: HouseId? = none,
}

pub data House { name: Text, seat: RealmId, prestige: Int = 0 }

pub data Realm { name: Text, law: Law }

// `worth` is the prestige that it earns each year. `last_holder` still holds it, unless it's
// vacant.
pub data Title {
  name: Text,
  realm: RealmId,
  worth: Int,
  last_holder: PersonId,
  is_vacant: Bool = false,
}

// An offer of marriage, from the suitor's house to the partner's, in the year `made`.
pub data Proposal {
  id: Text,
  suitor: PersonId,
  partner: PersonId,
  children_join: HouseId,
  made: Int,
}

// A proposal that was accepted in the year `made`, while one of the couple was a child.
pub data Betrothal { suitor: PersonId, partner: PersonId, children_join: HouseId, made: Int }

// `is_abdication` says that they held a title in the realm when they renounced it.
pub data Renunciation { person: PersonId, realm: RealmId, is_abdication: Bool }

pub data World {
  seed: Seed,
  year: Int = first_year,
  realms: List<Realm> = [],
  houses: List<House> = [],
  people: List<Person> = [],  // Parents come before their children.
  titles: List<Title> = [],   // Each realm's crown comes before its lands.
  proposals: List<Proposal> = [],
  betrothals: List<Betrothal> = [],  // Only those that still stand.
  recent_renunciations: List<Renunciation> = [],  // This year's. Any other is final.
  take_backs: List<HouseId> = [],  // A house for each renunciation that it took back this year.
}

pub fn Sex.opposite(self) -> Sex {
  if self is :male { :female } else { :male }
}

pub fn Person.is_alive(self) -> Bool { @died is none }

pub fn Title.holder(self) -> PersonId? {
  if @is_vacant { none } else { @last_holder }
}

pub fn Betrothal.binds(self, id: PersonId) -> Bool { @suitor == id or @partner == id }

// Returns the one to whom `id` is promised.
pub fn Betrothal.other(self, id: PersonId) -> PersonId {
  if id == @suitor { @partner } else { @suitor }
}

pub fn Renunciation.is_of(self, id: PersonId, realm: RealmId) -> Bool {
  @person == id and @realm == realm
}

pub spec fn World.has_person(self, id: PersonId) -> Bool { Int(id) < @people.size }

pub fn World.person(self, id: PersonId) -> edit Person { @people[Int(id)] }

pub fn World.house(self, id: HouseId) -> edit House { @houses[Int(id)] }

pub fn World.realm(self, id: RealmId) -> read Realm { @realms[Int(id)] }

pub fn World.name(self, id: PersonId) -> Str { @person(id).name }

pub fn World.age(self, id: PersonId) -> Int { (@person(id).died else @year) - @person(id).born }

pub fn World.is_adult(self, id: PersonId) -> Bool { @age(id) >= adult_age }

pub inline fn World.house_ids(self) -> List<HouseId> {
  List.filled_by(@houses.size, at => HouseId(at))
}

pub inline fn World.everyone(self) -> List<PersonId> {
  List.filled_by(@people.size, at => PersonId(at))
}

pub inline fn World.living(self) -> List<PersonId> {
  claim every id in result { @has_person(id) }

  @everyone().filter(id => @person(id).is_alive())
}

// Returns none once either of the couple has died.
pub inline fn World.spouse(self, id: PersonId) -> PersonId? {
  spouse = (try @person(id).marriage).spouse
  if @person(id).is_alive() and @person(spouse).is_alive() { spouse } else { none }
}

pub fn World.betrothal(self, id: PersonId) -> Betrothal? {
  @betrothals.first_where(betrothal => betrothal.binds(id))
}

pub fn World.is_betrothed(self, id: PersonId) -> Bool {
  @betrothals.any(betrothal => betrothal.binds(id))
}

pub inline fn World.is_spoken_for(self, id: PersonId) -> Bool {
  @spouse(id) is not none or @is_betrothed(id)
}

// Returns the first year, from this one on, in which both are adults.
pub fn World.wedding_year(self, one: PersonId, other: PersonId) -> Int {
  max(@year, max(@person(one).born, @person(other).born) + adult_age)
}

// Returns none once either the guardian or the ward has died.
pub fn World.guardian(self, ward: PersonId) -> PersonId? {
  guardian = (try @person(ward).wardship).guardian
  if @person(ward).is_alive() and @person(guardian).is_alive() { guardian } else { none }
}

pub fn World.add_person(edit self, take person: Person) -> PersonId {
  @people.push(person)
  PersonId(@people.size - 1)
}

pub fn World.join_in_marriage(edit self, one: PersonId, other: PersonId, house: HouseId) {
  @person(one).marriage = Marriage { spouse: other, house }
  @person(other).marriage = Marriage { spouse: one, house }
}
