// Errors that name a job. The name is sent to the caller, and kept out of the log.
import error
import json { Json }
import server/http
import ./parts { Label }

pub fn about_job(job: Label, take failure: error.Error) -> error.Error {
  error.with_sentence(failure, `It concerns job {job}.`, [("job", Text(job))])
}

data JobError is Json { error: Text, message: Text, job: Text }

// Makes the response for every failure.
pub fn respond(request: http.Request, failure: error.Error) -> http.Response {
  (_, values) = failure.sentence() else return http.coded_errors(request, failure)
  [("job", job)] = values else return http.coded_errors(request, failure)
  code = http.error_code(request, failure)
  body = JobError { error: code, message: failure.public_message(), job }
  http.json(failure.status, json.encode(body))
}
