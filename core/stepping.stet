// Keeps an update open.
import ./contents { Contents }
import ./updating { Outcome, UpdateError, Verdict }

pub type Progress { outcome: Outcome }

pub fn Progress.new(old_images: [Frozen<Contents>], new_images: [Frozen<Contents>]) -> Progress
    fails UpdateError {
  Progress { outcome: updating.update(old_images, new_images) }
}

pub fn Progress.verdicts(self) -> Map<Text, Verdict> { @outcome.verdicts }
