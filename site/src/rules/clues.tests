fn described_by(clue: Clue) -> List<Person> { Person.all.filter(person => clue.is_true_of(person)) }

// The claim about addresses takes its meaning from these, so each kind is worked out by hand.
test described_by {
  :surname("Ward")     => [:dora, :edith, :constance]
  :title(:captain)     => [:rudd, :fell]
  :man                 => [:josiah, :samuel, :finch, :gale, :mudd, :blount, :rudd, :bellini, :fell]
  :woman               => [:pike, :dora, :loam, :bunce, :crake, :winnie, :edith, :sprat, :constance]
  :widow               => [:pike, :loam, :sprat]
  :trade(:sexton)      => [:mudd]
  :village(:ambry)     => [:gale, :mudd, :bunce, :crake, :blount, :winnie]
  :near(:oak)          => [:blount, :winnie]
  :door(:black)        => [:samuel, :gale, :bellini]
  :mark(:whistles)     => [:josiah, :finch]
  :family_in(:dublin)  => [:blount, :winnie]
  :godchild_in(:leeds) => [:edith]
  :mark(:skates)       => [:dora, :crake, :edith]
}

test "a person lacks just the marks that they don't have" {
  mark = each(Mark.all)
  for person in Person.all {
    expect Clue.lacks(mark).is_true_of(person) != Clue.mark(mark).is_true_of(person)
  }
}
