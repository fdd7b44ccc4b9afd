// Sandpile boards. A cell that holds four or more chips topples, and gives one to each neighbor.
// Chips fall off at drains.

pub module

import ./core/layout
import ./core/plan

pub type Ground = plan.Ground
pub type Edge = layout.Edge
pub type Layout = layout.Layout
pub type LayoutProblem = layout.LayoutProblem
