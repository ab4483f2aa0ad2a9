// The command line and the files. No other module uses a port.
import cli
import file_details
import io
import system
import ./corrected_list
import ./inputs
import ./report
import ./search { Budget }
import ./sheet
import ./shipment

// Works out how many complete pieces of furniture each container holds.
data Options {
  catalog: cli.File,       // CSV of model, carton, quantity, has_finish
  order: cli.File,         // CSV of model, finish, quantity, price
  packing_list: cli.File,  // CSV of barcode, carton, finish, container, and optionally damaged
  containers: cli.File?,   // CSV of container, capacity, sealed; the catalog then needs volume
  out: cli.File,           // where to write the corrected packing list
  effort: Effort = 5,      // about how many seconds each search may take
  scans: ScanFiles,        // CSV of time, barcode, container, action
}

type ScanFiles = List<cli.File> where it.size > 0

// The most is what fits in a budget.
type Effort = Int where 0 <= it <= 9_000_000_000

Options is cli.Cli { scans as "SCANS" }

const exit_needs_attention: u8 = 1
const exit_bad_input: u8 = 2
const exit_lost_output: u8 = 3

// When this run looked, `path` had nothing to lose but an earlier corrected list.
spec fn was_free_to_write(path: Path) -> Bool {
  (any io.stat(looked_at) returned found {
    looked_at == path and (found is not some(file) or file.kind is not :file or file.size == 0)
  })
    or (any io.read_text(read, _) returned text {
      read == path and any corrected_list.is_one(file) returned true { file.text == text }
    })
    or is_standard_stream(path) returned true
}

claim before io.save_or_print(out, _) { out is some(path) and was_free_to_write(path) }
claim never uses files except [files.read, io.save_or_print]

fn load_file(file: cli.File) -> sheet.File {
  sheet.File { name: file.text(), text: io.read_text(file.path()) }
}

const stream_names: List<Str> = [
  "/dev/stdout", "/dev/fd/1", "/proc/self/fd/1", "/dev/stderr", "/dev/fd/2", "/proc/self/fd/2",
]

// A standard stream is only added to, though it looks like any file that it's redirected to.
fn is_standard_stream(path: Path) -> Bool {
  if stream_names.has(path.display()) { return true }
  target = file_details.link_target(path) catch _ { return false }
  stream_names.has(target.utf8_lossy())
}

// Whether writing the corrected list here would lose nothing but an earlier one.
fn may_write_to(out: cli.File) -> Bool {
  found = io.stat(out.path()) else return true
  if found.kind is not :file or found.size == 0 or is_standard_stream(out.path()) { return true }
  existing = load_file(out) catch io.Error { reason: :not_utf8, .. } { return false }
  corrected_list.is_one(existing)
}

fn refuse_out_among_inputs(options: Options) {
  var files = [options.catalog, options.order, options.packing_list] + options.scans
  if options.containers is some(file) { files.push(file) }
  for file in files {
    if io.is_same_file(file.path(), options.out.path()) {
      fail sheet.Mistake { source: file.text(), message: "--out would overwrite this input" }
    }
  }
}

fn refuse_other_file_at(out: cli.File) {
  if may_write_to(out) { return }
  message = "--out would overwrite this file, which isn't a corrected list"
  fail sheet.Mistake { source: out.text(), message }
}

fn read_inputs(options: Options) -> inputs.Inputs {
  inputs.read(inputs.Files {
    catalog: load_file(options.catalog),
    order: load_file(options.order),
    packing_list: load_file(options.packing_list),
    scans: options.scans.map(file => load_file(file)),
    containers: options.containers.map(file => load_file(file)),
  })
}

// Does all that can refuse a run. Only the first mistake is reported, so the order matters.
fn prepare(options: Options) -> inputs.Inputs {
  // This slip on the command line may be why a file looks wrong, so it comes before any of them.
  // The last check can't stand in for it, since an input may be a corrected list.
  refuse_out_among_inputs(options)
  given = read_inputs(options)

  // A mistake in an input has to be mended wherever the list goes, so that comes first. Looking
  // last also leaves less time for the file to change before it's replaced.
  refuse_other_file_at(options.out)
  given
}

fn complain(exit_code: u8, message: Str) -> u8 {
  io.report(exit_code, "whole-furniture: {system.unquoted_line(message)}")
}

fn main() -> u8 {
  // Once the input has been read, the exit code is 0 only if nothing needs attention.
  claim every shipment.work_out(_, _) returned found {
    result == 3 or result == if found.is_exact_and_undoubted() { 0 } else { 1 }
  }

  options = cli.read<Options>("whole-furniture", reject_repeats: true) catch e {
    return cli.report(e)
  }

  given = prepare(options) catch e {
    return match e {
      sheet.Mistake(mistake) => complain(exit_bad_input, "{mistake.source}: {mistake.message}")
      io.Error(error) => complain(exit_bad_input, "{error}")
    }
  }

  found = shipment.work_out(given, Budget { steps: options.effort * 1_000_000_000 })
  io.save_or_print(
    options.out.path(),
    add => add(corrected_list.csv_text(found.assembly)),
  ) catch e {
    return complain(exit_lost_output, "the corrected list wasn't written: {e}")
  }

  io.write_stdout(report.text(found, given.packing_list, given.space)) catch e {
    return complain(exit_lost_output, "the report is incomplete: {e}")
  }

  if found.needs_attention() { exit_needs_attention } else { 0 }
}
