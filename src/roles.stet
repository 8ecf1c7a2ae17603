// Each account has one role, which is saved as its rank (`user.role`), and includes the roles below
// it. Those who join by themselves are readers, until the chief editor puts them on the team.
pub type Role = reader | writer | editor | chief

// The gaps are for roles that are added later, since a saved rank can't change its meaning.
pub table Role.rank(self) -> Int {
  :reader => 0
  :writer => 2
  :editor => 4
  :chief  => 6
}

pub fn with_rank(rank: Int) -> Role {
  if rank >= Role.chief.rank() { return :chief }
  if rank >= Role.editor.rank() { return :editor }
  if rank >= Role.writer.rank() { :writer } else { :reader }
}
