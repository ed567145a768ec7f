// The pieces of shell that are the same in every kit. Each is the file in shell/ that has its name.
//
// All of a piece goes into the kit's id, and a new id fails the waiting jobs of a kit that's
// written again. So notes for programmers belong here, and not in those files. The notes leave out
// the variables that a piece only uses itself.

// A script's last line is this and the kit's id. The pieces that look for it write @END_MARK@.
pub const end_mark = "# End of kit"

fn with_end_mark(piece: Str) -> Text { piece.replace("@END_MARK@", end_mark) }

// These go in submit.sh.

// Needs: jobkit_kit, jobkit_jobs, the function submit, and the script's own arguments.
// Sets: JOBKIT_DIR, which is exported for the jobs.
pub const submit_jobs: Text = with_end_mark(submit_jobs_file)
const submit_jobs_file: Str = embed "shell/submit_jobs.sh"

// These go in each job.

// Needs: jobkit_kept.
// Sets: jobkit_login_path, and whatever the login profiles set.
pub const read_profiles: Str = embed "shell/read_profiles.sh"

// Needs: jobkit_login_path.
// Sets: the function command_not_found_handle, which bash calls.
pub const search_login_path: Str = embed "shell/search_login_path.sh"

// Needs: jobkit_machine_cores, jobkit_stride, jobkit_job_threads and jobkit_charged_cores.
// Sets: jobkit_job_cores.
pub const find_job_cores: Str = embed "shell/find_job_cores.sh"

// Needs: jobkit_map, jobkit_machines and the function list_machines.
// Sets: jobkit_hosts, and an EXIT trap that removes that file.
pub const list_hosts: Str = embed "shell/list_hosts.sh"

// Needs: jobkit_kit.
// Sets: jobkit_start, a script for `sh -c` whose $0 has to be the kit's process.sh.
pub const define_start: Text = with_end_mark(define_start_file)
const define_start_file: Str = embed "shell/define_start.sh"

// This goes in each job, and in process.sh.

// Needs: jobkit_map and jobkit_map_sum.
// Sets: nothing.
pub const check_map: Str = embed "shell/check_map.sh"

// These go in process.sh.

// Needs: $1 and $2, the job's first and last steps.
// Sets: jobkit_first_step, jobkit_last_step, jobkit_restart_step and jobkit_step_count, which the
// command's placeholders stand for.
pub const read_steps: Str = embed "shell/read_steps.sh"

// Needs: jobkit_rank and $0.
// Sets: jobkit_map, and jobkit_cores, which is empty if the rank has no row.
pub const find_row: Str = embed "shell/find_row.sh"

// Needs: jobkit_rank and jobkit_cores.
// Sets: nothing.
pub const check_rank: Str = embed "shell/check_rank.sh"

// Needs: jobkit_cores, as a range of places, and $3, the job's jobkit_job_cores.
// Sets: jobkit_cores, as the machine numbers them.
pub const look_up_places: Str = embed "shell/look_up_places.sh"

// Needs: jobkit_rank, jobkit_cores and jobkit_threads.
// Sets: OMP_NUM_THREADS and OMP_PROC_BIND, and unsets OpenMP's other variables for pinning.
pub const prepare_pinning: Str = embed "shell/prepare_pinning.sh"
