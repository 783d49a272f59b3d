// Chooses providers for structured requests, where each matching rule may need further providers.

pub module

import ./core/request

pub type Request = request.Request
pub type Fingerprint = request.Fingerprint
