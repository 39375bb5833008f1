// A job as a file, to keep or to send to a colleague. The same wires give them the same packing.
import json { Json }
import ./job { Job }

// Every field of a Job has a default, so without this wrapper any JSON object would read as one.
data JobFile { harness_branch: Job }
JobFile is Json

pub fn write(job: Job) -> Text { json.encode(JobFile { harness_branch: job }) }

pub fn read(text: Str) -> Job? {
  var job = (try json.try_decode<JobFile>(text)).harness_branch

  // Someone who edits the file by hand may copy a row, along with its id.
  for index in 0..job.wires.size { job.wires[index].id = index + 1 }
  for index in 0..job.sleeves.size { job.sleeves[index].id = index + 1 }
  for index in 0..job.grommets.size { job.grommets[index].id = index + 1 }
  job
}
