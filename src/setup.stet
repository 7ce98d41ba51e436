// All that a scheduler starts from, apart from its drives and its order of shots. A run and its
// rehearsals are made from the same one, so they can't differ in anything else.
import ./job { Job, ShotId }
import ./lineup { Layout }
import ./wear { WornAfter }

pub type Setup {
  pub readonly job: Frozen<Job>,
  pub readonly shots: List<ShotId>,  // those that are to be restored
  pub readonly layout: Layout,
  pub readonly space: Size,
  pub readonly worn_after: WornAfter?,
}

pub fn Setup.new(
  take job: Frozen<Job>,
  take shots: List<ShotId>,
  space: Size,
  worn_after: WornAfter?,
) -> Setup {
  Setup { layout: Layout(job, shots), job, shots, space, worn_after }
}
