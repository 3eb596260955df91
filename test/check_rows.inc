# For the scripts that check the reports with awk, and so share no code with the program.
#
# `check_rows RULES FILE...` applies awk's RULES to each row of some CSV files, after the heading.
check_rows() {
  rules=$1
  shift
  awk -F, '
    function refuse(why) { print FILENAME ": " why ": " $0 > "/dev/stderr"; exit 1 }
    function cell(name) { return $(column[name]) }

    # At the default tolerance.
    function has_drifted() {
      return cell("energy_drift") > 1e-8 || cell("angular_momentum_drift") > 1e-8 ||
        cell("carter_drift") > 1e-8
    }

    FNR == 1 { for (at = 1; at <= NF; at++) column[$at] = at; next }
  '"$rules" "$@"
}
