// Chooses providers for structured requests, where each matching rule may need further providers.

pub module

import ./core/limits
import ./core/matching
import ./core/pattern
import ./core/registry
import ./core/request
import ./core/rule
import ./core/search
import ./core/stack
import ./core/stack_view
import ./core/syntax
import ./core/tree
import ./core/unresolved

pub type Request = request.Request
pub type Fingerprint = request.Fingerprint
pub type Pattern = pattern.Pattern
pub type SyntaxError = syntax.SyntaxError

pub type Rule<Provider: Owned> = rule.Rule<Provider>
pub type InvalidRule = rule.InvalidRule

pub type Registry<Provider: Owned> = registry.Registry<Provider>
pub type Stack<Provider: Owned> = stack.Stack<Provider>
pub type Overlap = registry.Overlap
pub type Choice<Provider: Owned> = registry.Choice<Provider>
pub type Bindings = matching.Bindings

pub type Limits = limits.Limits
pub type Tree<Provider: Owned> = tree.Tree<Provider>
pub type Step<Provider: Owned> = tree.Step<Provider>
pub type Unresolved = unresolved.Unresolved
pub type Reason = unresolved.Reason

// The claims about trees and failures are stated with these. Only a caller's proofs need them.
pub type StackView<Provider: Owned> = stack_view.StackView<Provider>
pub type Provided = stack_view.Provided
