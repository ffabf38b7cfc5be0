// With this, a test can raise a question and stay in the simulated browser.
pub data Unzoomed {}

pub Unzoomed is Display {
  fn sight(self) -> Sight { Sight { width: 1280.0, height: 800.0 } }
  fn last_press(self) -> Point { Point { x: 0.0, y: 0.0 } }
}
