// Shares each scroll movement among nested panes, collapsing headers and pull-up sheets, brings
// them to rest at their stops, and works out how to bring a deeply nested item into view. Start
// with Member and Tree.

pub module

import ./src/geometry
import ./src/member
import ./src/tree
import ./src/wheel

pub type Pixels = geometry.Pixels
pub type Length = geometry.Length
pub type Point = geometry.Point
pub type Rect = geometry.Rect
pub type Margin = geometry.Margin
pub type Movement = geometry.Movement
pub type Range = geometry.Range

pub type Member = member.Member
pub type Kind = member.Kind
pub type Turn = member.Turn

pub type Tree = tree.Tree
pub type Grip = tree.Grip
pub type Wheel = wheel.Wheel
pub type Move = tree.Move
pub type Outcome = tree.Outcome
pub type Landing = tree.Landing
pub type Settling = tree.Settling
pub type Plan = tree.Plan
pub type Visibility = tree.Visibility
pub type Problem = tree.Problem
