// photo-license SHOOT REQUEST
//
// Exits with 0 for a quote, 1 for a refusal, 2 for input that can't be used, and 3 if the answer
// couldn't be written.
import cli
import io
import photo_license
import system
import photo_license/documents
import photo_license/reports

must only panic explicitly

// Prices wider use of a licensed shoot, and lists the permissions that are still needed.
data Options {
  shoot: cli.File,    // a JSON file of rate tables, contributors and agreements
  request: cli.File,  // a JSON file of the uses that are wanted
}

Options is cli.Cli { shoot as "SHOOT", request as "REQUEST" }

data BadInput { message: Text }

fn read_file(file: cli.File) -> List<u8> {
  io.read(file.path()) catch e { fail BadInput { message: "{e.unquoted()}" } }
}

// Returns the report to print, and the exit code.
fn run(options: Options) -> (Text, u8) {
  shoot_json = read_file(options.shoot)
  request_json = read_file(options.request)
  shoot = documents.read_shoot(shoot_json) catch e {
    fail BadInput { message: "{options.shoot.text()}: {e.message}" }
  }

  request = documents.read_request(shoot, request_json) catch e {
    fail BadInput { message: "{options.request.text()}: {e.message}" }
  }

  quote = photo_license.quote(shoot, request) catch refusal {
    return (reports.describe_refusal(refusal), 1)
  }

  (reports.describe_quote(shoot, quote), 0)
}

fn main() -> u8 {
  options = cli.read<Options>("photo-license") catch e { return cli.report(e) }
  (report, exit_code) = run(options) catch e {
    return io.report(2, "photo-license: {system.unquoted_line(e.message)}")
  }

  io.write_stdout(report) catch e { return io.report(3, "photo-license: output was lost: {e}") }
  exit_code
}
