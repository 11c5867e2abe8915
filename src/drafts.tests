import ./samples { stripped_road }
import ./worlds { ordered_world_with_a_clash, road_of }

test "a draft that's been revised is the best under its timetable, and has no clash" (seed: u64) {
  road = each(road_of(ordered_world_with_a_clash(seed)), stripped_road(seed, :by_after))
  problem = Problem.of(road)
  root = Attempt.root(problem)
  var drafts = Drafts.around(problem, root.moves(problem))
  for _ in 0..10 {
    before = drafts.best.solution.rank()
    drafts.revise(problem, root)
    var afresh = problem.transport(drafts.current.timetable)
    expect drafts.current.solution.rank() == afresh.solve().rank()
    expect schedule.first_days(road, drafts.current.moves(problem)) succeeds
    expect drafts.best.solution.rank() == min(before, drafts.current.solution.rank())
  }
}
