// The trees that the tests of several commands use, and what's printed for them.
import ../helpers { repeated }

pub const small = "choice source [faults: 0.6 [choice mmax [7.0: 1/3, 7.5: 2/3]], grid: 0.4]"

// What `list` prints for `small`.
pub const heading = "model\tweight\texact\tchoices\n"
pub const first_row = "1\t0.2\t0.2\tsource=faults mmax=7.0\n"
pub const second_row = "2\t0.4\t0.4\tsource=faults mmax=7.5\n"
pub const third_row = "3\t0.4\t0.4\tsource=grid\n"

pub const basin: [u8] = embed "../../examples/basin.tree"

pub fn flat(count: Size) -> Text {
  repeated(count, at => "choice c{at + 1} [lo: 0.185, mid: 0.63, hi: 0.185]", "\n")
}

pub fn forty_faults() -> Text {
  uses = repeated(40, at => "use fault as f{at + 1}", "\n")
  """
    define fault [
      choice rupture [segmented: 0.7, cascade: 0.3]
      choice mmax when rupture = cascade and /deformation = geologic [7.5: 0.25, 7.8: 0.75]
    ]
    choice deformation [geologic: 0.4, geodetic: 0.6]
    {uses}
    """
}
