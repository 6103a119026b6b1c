// A market as the searches and the quotas read it. A Market keeps its own fields private, so that
// only a price list can add to them, and lends them in this form.

import ./grade { Grade }

// The number of a mill is its index in `mill_names`, and that of a grade is its index in `grades`.
pub data Catalog { mill_names: [Text], grades: [Grade] }
