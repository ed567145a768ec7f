# Take what the login profiles set up, such as `module`, but not the variables in $jobkit_kept or
# bash's own. Another shell reads them and prints its state, so they can't end or replace this one.
jobkit_kept="$jobkit_kept JOBKIT_DIR BASH BASHOPTS BASHPID BASH_ALIASES BASH_ARGC BASH_ARGV BASH_ARGV0
  BASH_CMDS BASH_COMMAND BASH_EXECUTION_STRING BASH_LINENO BASH_MONOSECONDS BASH_REMATCH BASH_SOURCE
  BASH_SUBSHELL BASH_VERSINFO DIRSTACK EPOCHREALTIME EPOCHSECONDS EUID FUNCNAME GROUPS HISTCMD IFS LINENO
  PIPESTATUS PPID PWD RANDOM SECONDS SHELLOPTS SHLVL SRANDOM UID _"

# Prints a script that repeats its state, but for the variables in $1. Any in $2 may have been unset.
jobkit_print_state() {
  local IFS=$' \t\n' jobkit_kept=" ${1//$'\n'/ } " jobkit_each
  for jobkit_each in $2 $(compgen -v); do
    case $jobkit_each in jobkit_*) continue ;; esac
    case $jobkit_kept in *" $jobkit_each "*) continue ;; esac
    jobkit_kept+="$jobkit_each "
    echo "unset -v $jobkit_each"
    declare -p "$jobkit_each" 2> /dev/null || :
  done
  for jobkit_each in c d e f i l m n q r s t u v x; do
    echo "ulimit -$jobkit_each $(ulimit -H -$jobkit_each)"
    echo "ulimit -S -$jobkit_each $(ulimit -S -$jobkit_each)"
  done
  echo "shopt -s extglob"  # Some functions can't be read without it.
  declare -f; alias -p; umask -p; shopt -p; set +o; trap -p
  trap - EXIT
  printf 'jobkit_login_path=%q\n' "$PATH"  # This comes last, to show that the rest is whole.
}

jobkit_state=$(mktemp 2> /dev/null || mktemp -p /tmp)
"$BASH" -lc "$(declare -f jobkit_print_state)
  $(printf 'jobkit_print_state %q %q >| %q' "$jobkit_kept" "$(compgen -e)" "$jobkit_state")" < /dev/null
unset jobkit_login_path
. "$jobkit_state" || :
rm -f "$jobkit_state"
if [ -z "${jobkit_login_path+set}" ]; then
  echo "a login profile ended or replaced its shell, as exit and exec do, so the job can't start" >&2
  exit 1
fi
