import ./sketch { job_of }

const sky = FileId(0)
const sea = FileId(1)
const cel = FileId(2)
const sizes: SideTable<FileId, Size> = SideTable.filled_by([3, 3, 3], size => size)

// Two later shots need sky, one needs sea, and none needs cel.
fn all_three() -> Spares {
  job = job_of("A: sky sea cel", "x: sky; y: sky sea")
  var spares = Spares(job, job.shot_ids())
  for file in [sky, sea, cel] { spares.add(file) }
  spares
}

test "a spare file is unwanted once its last shot has had its turn" {
  var spares = all_three()
  expect spares.first_unwanted() == cel

  spares.remove([cel])
  spares.count_turn([sky])
  expect spares.first_unwanted() is none

  spares.count_turn([sky, sea])
  expect spares.first_unwanted() == sky
}

test "the least wanted files give way first, and no more of them than have to" {
  expect all_three().least_wanted(3, sizes, staying: Set()) == [cel]
  expect all_three().least_wanted(4, sizes, staying: Set()) == [cel, sea]
  expect all_three().least_wanted(4, sizes, staying: Set.of([sea])) == [cel, sky]
  expect all_three().least_wanted(7, sizes, staying: Set.of([sea])) is none
}
