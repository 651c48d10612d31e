// The layout as the user has it now, and where they're looking.
import ./app { App }
import ./plan { Plan }
import ./review { Layout }

// This is copied for every key, so whatever is large is frozen.
pub type Editor { pub app: App, pub readonly plan: Frozen<Plan> }

pub fn Editor.new(take layout: Layout) -> Editor {
  plan = Frozen.of(Plan.new(layout))
  Editor { app: App.new(plan.reviewed), plan }
}
