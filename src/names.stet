// The names and ids that the other modules share.

const max_name_size = 32

// The name of a person, a device or a group. Names are shown to other people in lines of the
// protocol, so they can't hold a space or a control character, and each has only one spelling.
pub type Name = Text where is_name(it)

fn is_name(text: Str) -> Bool {
  1 <= text.size <= max_name_size
    and text.bytes.all(byte => byte is 'a'..='z' | '0'..='9' | '-' | '_' | '.')
}

// A group is written `owner/name`. So nobody can take over a name that other people's calls go to.
pub data GroupName { owner: Name, name: Name }

// What can be called.
pub type Target = person(Name) | group(GroupName)

pub fn Target.parse(text: Str) -> Target? {
  (first, second) = text.cut('/')
  person = try Name.of(first)
  name = second else return :person(person)
  :group(GroupName { owner: person, name: try Name.of(name) })
}

pub fn Target.word(self) -> Text {
  match self {
    :person(name) => name
    :group(group) => "{group.owner}/{group.name}"
  }
}

// A device gets a new id each time that it signs in.
pub type DeviceId = distinct Int

pub type CallId = distinct Int

pub data Device { id: DeviceId, person: Name, name: Name }

expect Name.of("ann-2.b_c") is not none
expect Name.of(each("", "Ann", "a b", "a/b", "a\n", "é")) is none
expect Name.of("a".repeat(32)) is not none and Name.of("a".repeat(33)) is none
expect Target.parse(each("/", "ann/", "/team", "ann/team/a")) is none
expect Target.parse("ann/team")?.word() == "ann/team"
