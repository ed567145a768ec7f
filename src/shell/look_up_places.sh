# That's a range of places in the job's list of its cores. They count from 0, and cut counts from 1.
jobkit_cores=$(echo "$3" | cut -d , -f "$((${jobkit_cores%-*} + 1))-$((${jobkit_cores#*-} + 1))")
