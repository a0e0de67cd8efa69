// Runs a plan's stages in turn, and gives their lines and finished ranges to the output.
import ./notices { Notices }
import ./output { Output }
import ./request { Request }
import ./search { Progress, Search }
import ./stages { Plan }

pub type Driver { pub readonly request: Request, plan: Plan, verbose: Bool }
  claim @plan.searched == @request.searched

pub fn Driver.new(take request: Request, take plan: Plan, verbose: Bool) -> Driver {
  proved require plan.searched == request.searched

  Driver { request, plan, verbose }
}

// It ends early if the output is closed.
pub fn Driver.run(self) {
  @run_stages() catch output.Closed {} {}
}

fn Driver.run_stages(self) {
  var progress = Progress(@request.searched, @request.first, @request.selection)
  var notices = Notices(@verbose)
  for stage in @plan.stages {
    var search = Search(progress, stage, @request.last, stage.planner())
    finish_stage(edit search, edit notices)
    progress = search.into_progress()
  }

  // The range may go on beyond the searched question's largest sum, and has no equalities there.
  Output.reach(@request.last)
}

fn finish_stage(edit search: Search, edit notices: Notices) {
  while not search.is_done() {
    search.advance(sum => notices.warn_of_many_ways(sum), piece => output.add(piece))
    notices.show_split(search)
    Output.reach(search.searched_to)
  }
}
