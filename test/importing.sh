# Helpers for the import_*.sh scripts, which add the package to new projects as README.md says. An
# importer proves some of the package's claims again, and can fail where the package didn't.

package=$PWD
folder=$(mktemp -d)
trap 'rm -rf "$folder"' EXIT

# Runs stet, and shows what it said only if it fails.
quietly() {
  stet "$@" >"$folder/log" 2>&1 </dev/null ||
    { cat "$folder/log"; echo "${PWD##*/}: stet $* failed"; exit 1; }
}

# Takes a name and a starter, and goes to a new project that has added the package.
start() {
  cd "$folder"
  quietly new "$1" "$2"
  cd "$1"
  rm -rf src/* test/* examples "$1.tests"
  quietly add "$package" me/crossings
}

# Takes what the program has to print.
release() {
  quietly prove
  quietly release
  got=$(out/main)
  [ "$got" = "$1" ] || { echo "${PWD##*/}: expected $1, but got $got"; exit 1; }
}

# This makes every call. Its own claims bring more of the package into its proof.
every_call='import me/crossings { Dots, ExactPoint, Intersection, Network, Segment }
import parallel

fn find(segments: [Segment]) -> List<Intersection> {
  claim every each in result { each.second < segments.size }

  crossings.intersections(segments)
}

fn clean(segments: [Segment], dots: Dots) -> Network {
  claim every each in segments { result.vertices.has(each.start) }

  crossings.network(segments, dots)
}

fn describe(x: i32) -> Text {
  segments = [Segment(0, 0, 10, 1), Segment(x, -1, x, 2), Segment(2, 0, 2, 0)]
  cut = crossings.cut_points(segments, find(segments)).along(0)[0]
  meets = crossings.meeting(segments[0], segments[1]) == :cross(cut)
  counts = parallel.map(Dots.all, dots => {
    net = clean(segments, dots)
    (net.route(0).size, net.sources(0).size, net.around(1).size)
  })

  "{ExactPoint.of(segments[0].start)} {cut.to_floats()} {meets} {counts}"
}
'
