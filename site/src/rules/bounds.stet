// The two ends of a setting, which are both allowed. A setting's type and its controls are made
// from the same bounds, so they can't disagree.
pub data Bounds { least: Int, most: Int }
