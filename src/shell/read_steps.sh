jobkit_first_step=$1
jobkit_last_step=$2
jobkit_restart_step=$((jobkit_first_step - 1))
jobkit_step_count=$((jobkit_last_step - jobkit_restart_step))
