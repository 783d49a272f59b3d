// Chooses providers for structured requests, where each matching rule may need further providers.

pub module

import ./core/pattern
import ./core/request
import ./core/syntax

pub type Request = request.Request
pub type Fingerprint = request.Fingerprint
pub type Pattern = pattern.Pattern
pub type SyntaxError = syntax.SyntaxError
