// Approximates precise proportions with small whole weights, and divides one table among many
// groups so that the worst overload is as low as it can be.

pub module

import ./fraction
import ./problem

pub type Fraction = fraction.Fraction
pub type Problem = problem.Problem
pub type MemberPosition = problem.MemberPosition
