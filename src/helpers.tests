// Lets tests read the report of a lamp that should have power.
import ./dimmer { Limit }
import ./reply {
  ByEmitter, FadeReport, Hundredths, LampReport, LightReport, Reply, SettingReport, StartupReport,
  Thousandths,
}

pub data OnlineReport {
  lamp: Int,
  requested: SettingReport,
  fade: FadeReport?,
  actual: LightReport,
  approximated: Bool,
  limited_by: Limit?,
  drive: ByEmitter,
  watts: Thousandths,
  celsius: Hundredths,
  age_hours: ByEmitter,
  startup: StartupReport,
}

pub fn online_reports(answer: Reply) -> List<OnlineReport> {
  reports = answer.lamps else panic("the reply reports on lamps")
  reports.map(report => as_online(report) else panic("the lamp has power, and a full report"))
}

// Where the lamp's fade has got to.
pub fn OnlineReport.reached(self) -> SettingReport { @fade?.reached else @requested }

fn as_online(report: LampReport) -> OnlineReport? {
  if report.offline is not none { return none }
  OnlineReport {
    lamp: report.lamp,
    requested: try report.requested,
    fade: report.fade,
    actual: try report.actual,
    approximated: try report.approximated,
    limited_by: report.limited_by,
    drive: try report.drive,
    watts: try report.watts,
    celsius: report.celsius,
    age_hours: report.age_hours,
    startup: try report.startup,
  }
}
