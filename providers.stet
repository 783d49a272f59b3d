// Chooses providers for structured requests, where each matching rule may need further providers.

pub module
