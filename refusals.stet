// What the coordinator is told when a call can't be accepted.

// Why a call was refused. A refused call changes nothing.
pub type Refusal =
  | unknown_package(Text)
  | package_exists(Text)
  | unknown_builder(Text)
  // The builder was first offered with another owner.
  | owner_changed(builder: Text, owner: Text)
  // That builder was never given that assignment.
  | not_assigned(builder: Text, assignment: Size)
  // The builder has already reported two other fingerprints for that assignment.
  | too_many_fingerprints(builder: Text, assignment: Size)
  // No builder was ever offered with that owner.
  | unknown_owner(Text)
  | distrusted_owner(Text)

Refusal is Shown {
  fn text(self) -> Text {
    match self {
      :unknown_package(name) => "there's no package {name}"
      :package_exists(name) => "package {name} was already added"
      :unknown_builder(id) => "there's no builder {id}"
      :owner_changed(builder, owner) => "builder {builder} belongs to {owner}"
      :not_assigned(builder, assignment) => "builder {builder} wasn't given assignment {assignment}"
      :too_many_fingerprints(builder, assignment) =>
        "builder {builder} already reported two other fingerprints for assignment {assignment}"
      :unknown_owner(owner) => "no builder was ever offered for owner {owner}"
      :distrusted_owner(owner) => "owner {owner} is distrusted"
    }
  }
}
