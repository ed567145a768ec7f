# PATH stays as it was submitted, but module and Slurm's commands may only be on the profiles' PATH.
command_not_found_handle() {
  local IFS=" " jobkit_program=
  case " $1 ${FUNCNAME[*]} " in
    *" module "* | " srun "* | " scontrol "*)
      jobkit_program=$(PATH=$jobkit_login_path type -P -- "$1") || : ;;
  esac
  exec -- "${jobkit_program:-$1}" "${@:2}"
}
